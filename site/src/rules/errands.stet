// The reasons for calling on Osmund. Each one brings out something new about the air.
import json { Json }
import ./air { Cloud, Radius, Source, Speaker }
import ./host { Agenda, Point, Trust }
import ./room { Spot }
import ./scents { Scent }

// A visit lasts for at most `turns`, and a brisk one takes no more than `par`.
pub table Errand | title: Str               | first_trust: Trust | turns: Size | par: Size {
  sugar          | "A Cup of Sugar"         | 3                  | 14          | 5
  mushrooms      | "The Trampled Mushrooms" | 5                  | 18          | 7
  yesterday      | "Yesterday's Apology"    | 5                  | 18          | 8
  jam            | "The Bad Jam"            | 5                  | 20          | 7
  lost_bottle    | "The Lost Bottle"        | 6                  | 18          | 6
  treaty         | "The Hedge Treaty"       | 5                  | 24          | 9
  social_call    | "A Social Call"          | 7                  | 30          | 0
}

pub Errand is Json

pub fn Errand.agenda(self) -> Agenda {
  match self {
    :sugar => Agenda {
      points: [
        Point { task: "Say hello", phrase: :friends, answer: :friends },
        Point { task: "Offer a pear", phrase: :offer, answer: :its_me },
        Point { task: "Ask for the sugar", phrase: :request, answer: :offer },
      ],
      trust_needed: 6,
    }
    :mushrooms => Agenda {
      points: [
        Point { task: "Apologize", phrase: :apology, answer: :pardon },
        Point { task: "Offer new spores", phrase: :offer, answer: :present },
        Point { task: "Make up", phrase: :friends, answer: :friends },
      ],
      trust_needed: 7,
    }
    :yesterday => Agenda {
      points: [
        Point { task: "Offer the cake", phrase: :offer, answer: :its_me },
        Point { task: "Promise that it's safe", phrase: :wholesome, answer: :all_clear },
        Point { task: "Swap it for the ladder", phrase: :trade, answer: :trade },
      ],
      trust_needed: 7,
    }
    :jam => Agenda {
      points: [
        Point { task: "Warn about the jam", phrase: :warning, answer: :alarm },
        Point { task: "Deny everything", phrase: :excuse, answer: :you_there },
        Point { task: "Ask for the jar back", phrase: :request, answer: :offer },
      ],
      trust_needed: 7,
    }
    :lost_bottle => Agenda {
      points: [
        Point { task: "Decline a reward", phrase: :modesty, answer: :offer },
        Point { task: "Say that the fire is out", phrase: :all_clear, answer: :friends },
      ],
      trust_needed: 5,
    }
    :treaty => Agenda {
      points: [
        Point { task: "Ban the poisoning", phrase: :truce, answer: :truce },
        Point { task: "Swap tokens", phrase: :trade, answer: :trade },
        Point { task: "Declare peace", phrase: :peace, answer: :peace },
      ],
      trust_needed: 8,
    }
    :social_call => Agenda { points: [], trust_needed: 0 }
  }
}

pub fn Errand.has_bottle(self, scent: Scent) -> Bool {
  not (self == :lost_bottle and scent == :denial)
}

// What's still hanging in the air as the guest comes in.
pub fn Errand.leftovers(self) -> List<Cloud> {
  match self {
    // Osmund haggled with a peddler at the door. It's too far off to matter.
    :sugar => [
      leftover(:you, :host, Spot { x: 140, y: 130 }, 160),
      leftover(:me, :host, Spot { x: 310, y: 95 }, 150),
      leftover(:gift, :host, Spot { x: 170, y: 270 }, 160),
    ]
    :yesterday => [
      leftover(:denial, :guest, Spot { x: 800, y: 230 }, 220),
      leftover(:denial, :guest, Spot { x: 640, y: 150 }, 220),
    ]
    else => []
  }
}

fn leftover(scent: Scent, speaker: Speaker, spot: Spot, radius: Radius) -> Cloud {
  Cloud {
    scent,
    source: Source { speaker, turn: 0 },
    center: spot,
    goal: spot,
    radius,
    strength: if speaker == :guest { 90 } else { 45 },
  }
}

pub fn Errand.next(self) -> Errand? { Errand.all.get(Int(self) + 1) }
