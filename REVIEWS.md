# Reviews

## 2027-01-08, at 4da95c9

Two small bugs, both from the "Called back" notices covering buttons on a short screen. I found no
wrong answer, misleading hint, leak of the diners or panic.

### What I tried

All of it was on the built page in Chromium, with emulated touch for phones.

- 3,780 random steps in two tabs on nights 1 to 9, with sending, calling back, hints, answers, replays,
  reloads and reduced motion. After each, a second model checked the gaps, the counts of seatings,
  "Yours differs", the score, a first game's stars and that each hint was true. Nothing differed.
- Reloading, closing, freezing, and leaving and coming Back, while a belt could be called back. It
  counted once each time. `z` works with Caps Lock, a Russian layout and the focus on a disabled dish.
- Windows from 280 to 1920 wide. "Hurry it along" stayed put as the button went, and a second press
  of "Call it back" hit no other button.
- Addresses with bad nights, and deals up to the largest and smallest Int.
- Speed: all 84 belts of up to three plates on night 10 (1.6 s to count), 3,000 saved parties (0.6 s
  to move a card), and the hardest wrong seating to disprove on nights 3 to 10 (0.03 s).

### Bugs

**1. The notices cover "Call it back", and the belt is charged.**

- Input: a phone on its side, 667×375, with nothing saved. On night 4, load CCEP, and scroll just far
  enough to see "Send the belt". Tap it, tap "Call it back" 0.7 s later, and wait 0.7 s. Do that four
  times.
- Right: the fourth belt is called back too, and the score is 0. README.md says that it's "free, as
  often as you like", and a phone has no `z`.
- Seen: three "Called back. That one was free." notices hide the button, and the fourth tap lands on
  one. The belt goes round as "Belt 1", and the score is 1, also after a reload. It's the same at
  640×360, 740×360 and 780×360.

**2. The notices cover "Send the belt".**

- Input: the same, at 844×390 or 915×412. Call the belt back once, and tap the middle of "Send the
  belt".
- Right: it's sent. The ticket says that the plates are "ready to be changed or sent".
- Seen: the tap lands on the notice, and nothing is sent. The player has to wait some five seconds,
  dismiss the notice, scroll or find the button's edge. On an upright phone at 375×553 or 360×560,
  it takes two calls back.

### For the owner to decide

- A double click or double tap on "Send the belt" also presses "Hurry it along". So that slip counts
  at once, and can't be called back.
- These are limits that README.md already gives. I saw each one lose progress, with no notice.
  - A browser that was killed two seconds after night 1 was won reopened with night 1 unplayed.
  - When two tabs sent at the same instant, on different nights, a belt was lost in 6 tries of 8.
    That took a script.
  - One damaged word in a solved night's save made it unplayed. A save that was cut short lost both
    of its nights, since the others are kept only if the whole is still JSON.
- A full storage loses progress too, but the page says so.
