// The ten set puzzles, from easiest to hardest.
import ./habits { Habit }
import ./puzzle { Puzzle }

pub data Night { title: Text, tip: Text, puzzle: Puzzle }

pub const nights: List<Night> = [
  Night {
    title: "A Lone Regular",
    tip: "One of these three is behind the curtain. One good belt will tell you who.",
    puzzle: hide([:fox], among: [:cat, :bear], par: 1),
  },
  Night {
    title: "Who Sat First?",
    tip: "Whatever seat 1 eats, seat 2 never sees. So the order matters.",
    puzzle: hide([:cat, :owl], among: [:fox], par: 2),
  },
  Night {
    title: "Seeing Double",
    tip: "When a plate is taken, the two on either side of it become neighbors.",
    puzzle: hide([:frog, :panda], among: [:cat, :fox, :bear], par: 2),
  },
  Night {
    title: "Three's a Crowd",
    tip: "Diners who count only count the plates that reach them.",
    puzzle: hide([:mouse, :bear, :fox], among: [:cat, :owl], par: 2),
  },
  Night {
    title: "Mind the Gap",
    tip: "Only the Monkey notices gaps, and only those that were made upstream.",
    puzzle: hide([:rabbit, :monkey, :owl], among: [:fox, :frog, :panda], par: 3),
  },
  Night {
    title: "First Impressions",
    tip: "The first plate that you send may not be the first that a diner sees.",
    puzzle: hide([:penguin, :frog, :dog], among: [:panda, :mouse, :rabbit], par: 3),
  },
  Night {
    title: "Shrimp Night",
    tip: "A belt with only two kinds of dish is easier to read.",
    puzzle: hide([:owl, :mouse, :pig, :penguin], among: [:cat, :dog], par: 3),
  },
  Night {
    title: "The Egg Rush",
    tip: "Send a belt again with one plate changed, and see what else changes.",
    puzzle: hide([:dog, :fox, :cat, :panda], among: [:rabbit, :monkey, :pig, :frog], par: 4),
  },
  Night {
    title: "Slim Pickings",
    tip: "To learn about the last seat, you have to get some plates past the others.",
    puzzle: hide(
      [:pig, :frog, :bear, :rabbit],
      among: [:owl, :mouse, :panda, :dog, :penguin],
      par: 4,
    ),
  },
  Night {
    title: "Full House",
    tip: "Every seat is taken. Work out seat 1 first, since it sees the belt as you sent it.",
    puzzle: hide([:panda, :mouse, :monkey, :dog, :fox], among: [:cat, :owl, :rabbit, :pig], par: 5),
  },
]

// Mixes the seated diners' cards with some decoys, in an order that gives nothing away.
fn hide(seating: [Habit], among: [Habit], par: Int) -> Puzzle {
  Puzzle { hand: (seating + among).sorted_by(habit => Int(habit)), seating, par }
}
