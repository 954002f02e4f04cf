# Reviews

## 2027-01-08, at 4da95c9

Two small bugs, both from the "Called back" notices covering buttons on a short screen. I found no
wrong answer, misleading hint, leak of the diners or panic.

### What I tried

All of it was on the built page in Chromium, with emulated touch for phones.

- 3,780 random steps in two tabs on nights 1 to 9, with sending, calling back, hints, answers, replays,
  reloads and reduced motion. After each, a second model checked the gaps, the counts of seatings,
  "Yours differs", the score, a first game's stars and that each hint was true. Nothing differed.
- Reloading, closing, freezing, and leaving and coming Back, while a belt could be called back. It
  counted once each time. `z` works with Caps Lock, a Russian layout and the focus on a disabled dish.
- Windows from 280 to 1920 wide. "Hurry it along" stayed put as the button went, and a second press
  of "Call it back" hit no other button.
- Addresses with bad nights, and deals up to the largest and smallest Int.
- Speed: all 84 belts of up to three plates on night 10 (1.6 s to count), 3,000 saved parties (0.6 s
  to move a card), and the hardest wrong seating to disprove on nights 3 to 10 (0.03 s).

### Bugs

**1. The notices cover "Call it back", and the belt is charged.**

- Input: a phone on its side, 667×375, with nothing saved. On night 4, load CCEP, and scroll just far
  enough to see "Send the belt". Tap it, tap "Call it back" 0.7 s later, and wait 0.7 s. Do that four
  times.
- Right: the fourth belt is called back too, and the score is 0. README.md says that it's "free, as
  often as you like", and a phone has no `z`.
- Seen: three "Called back. That one was free." notices hide the button, and the fourth tap lands on
  one. The belt goes round as "Belt 1", and the score is 1, also after a reload. It's the same at
  640×360, 740×360 and 780×360.

**2. The notices cover "Send the belt".**

- Input: the same, at 844×390 or 915×412. Call the belt back once, and tap the middle of "Send the
  belt".
- Right: it's sent. The ticket says that the plates are "ready to be changed or sent".
- Seen: the tap lands on the notice, and nothing is sent. The player has to wait some five seconds,
  dismiss the notice, scroll or find the button's edge. On an upright phone at 375×553 or 360×560,
  it takes two calls back.

### For the owner to decide

- A double click or double tap on "Send the belt" also presses "Hurry it along". So that slip counts
  at once, and can't be called back.
- These are limits that README.md already gives. I saw each one lose progress, with no notice.
  - A browser that was killed two seconds after night 1 was won reopened with night 1 unplayed.
  - When two tabs sent at the same instant, on different nights, a belt was lost in 6 tries of 8.
    That took a script.
  - One damaged word in a solved night's save made it unplayed. A save that was cut short lost both
    of its nights, since the others are kept only if the whole is still JSON.
- A full storage loses progress too, but the page says so.

## 2027-01-08, a second look, at 38e4a5f

One small bug: "Hurry it along" jumps as "Call it back" appears. I found no wrong answer, misleading
hint or panic. The code hasn't changed since the review above, and I didn't try its two bugs again.

### What I tried

I looked where that review didn't. It was on the released page in Chromium, with emulated touch for
phones and tablets, apart from the last line.

- Sending and calling back with the page scrolled to its foot, in some fifteen window sizes, with and
  without a hint. Also calling back and sending again 0.05 to 0.35 s apart.
- A whole game by keyboard, with a late and a repeated Enter on "Call it back", shortcuts with Ctrl, Alt
  and Meta, and keys under a dialog. Also going Back while "Give up" was asking.
- Dragging by mouse and finger, with keys pressed on the way, and dropping on other buttons.
- Dark mode, forced colors, and text at 150% and 200%.
- Storage that's blocked, that's full and then freed, and that's cleared during a belt and then put back.
- Three older releases, built from the history. Their saves open in this one. For the two from before
  hints, I also tried a rollback, and a tab left open. That tab says that it can't save, and drops
  nothing, which is better than README.md's "Limits" says.
- Four parties of five, won by following hints. The costliest to deal, no. 1825, opens in 0.4 s, or in
  1.9 s with the processor slowed four times.
- Dealing the first 10,000 parties of each size, and `stet test --js`. Every deal ended, and the 37 tests
  that can run as JavaScript passed.

### Bugs

**1. "Hurry it along" jumps as "Call it back" appears, and a click to hurry calls the belt back.**

- Input: a 1366×650 window, with nothing saved. On night 2, press "Hint" and then "Load it". Scroll to the
  foot of the page, which is 109 px down and shows the cards. Click the middle of "Send the belt", and
  0.7 s later click again without moving the mouse.
- Right: "Hurry it along" is under the mouse, the belt comes home, and the score is 2. The ticket says
  that it "stays where it is as the button comes and goes, on a phone too".
- Seen: the page jumps 63 px as the belt is sent, which puts "Call it back" just where "Send the belt"
  was. The click calls the belt back, the notice says "Called back. That one was free.", and the score is
  still 1. It's the same on night 10 at 1280×720 and 1440×790, and on night 4 at 1536×730.
- On a phone it takes no hint. At 390×750 or 412×840, on night 1, add an egg roll, scroll to the foot and
  tap "Send the belt". The button drops 95 or 92 px. A second tap in the same place lands on the disabled
  shrimp, and nothing is hurried.
- No belt or star was lost by it.

### For the owner to decide

- The page says "drag one onto the curtain", but it doesn't scroll while a card is held. On night 10 at
  390×664, Dog, Monkey and Pig can't be on the screen with the seats, so they can't be dragged there.
  At 375×553 that's five of the nine cards. Tapping a card still seats it.
- With forced colors, as in Windows' contrast themes, the notebook's marks can't be seen. On night 10,
  send ESPCESPC, and seat Panda and Owl. The entry says "✗ Yours differs", but the sixth plate, which is
  the one that differs, has no mark.
- A rollback does lose progress with no notice, as README.md warns. I won night 1 with three stars, gave
  up night 2, started both over, and took a hint on night 3. Then I moved one card on night 4 in the
  release at 977d6ad, and came back to this one. Night 1 had no stars, the hint was gone, and copying
  night 2's answer earned three. The release at 2088b00 lost only the hint.
