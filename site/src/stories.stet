// What each errand is about.
import ./rules/errands { Errand }

// `tip` is advice from the last person who tried, and `reward` is how it turns out if it goes well.
pub data Story { opening: Str, tip: Str, reward: Str }

pub fn story(errand: Errand) -> Story {
  match errand {
    :sugar => Story {
      opening: "You've just moved in next door, and you're out of sugar. You do have a pear.",
      tip: "Give each remark time to fade. Waiting is perfectly polite.",
      reward: "You walk home with a cup of sugar. It smells faintly of the whole conversation.",
    }
    :mushrooms => Story {
      opening: "You took a short cut in the dark, through Osmund's prize mushrooms.",
      tip: "“Not” is slow to arrive and slower to leave. Step closer, then open a window.",
      reward: "You plant the new spores together, and Osmund shows you where the path is.",
    }
    :yesterday => Story {
      opening: "You've baked a cake to swap for a ladder. Sadly, you apologized here yesterday.",
      tip: "An old “not” can spoil one remark, or finish another for you.",
      reward: "The ladder is yours until Thursday. Osmund has already inhaled the cake.",
    }
    :jam => Story {
      opening: "Those weren't blueberries. The jar is on Osmund's shelf, and breakfast is at dawn.",
      tip: "A warning is only welcome once. Each kind phrase in the phrasebook wins some trust.",
      reward: "You bury the jar at the end of the garden. Nothing ever grows there again.",
    }
    :lost_bottle => Story {
      opening: "You put out a fire in Osmund's shed, and dropped your bottle of “not” in the ashes.",
      tip: "Osmund smells its own answers. What could you ask that it would refuse?",
      reward: "Osmund is touched by your modesty, most of which it supplied.",
    }
    :treaty => Story {
      opening: "Your two families have been poisoning each other's hedges for sixty years.",
      tip: "You have three fingers free, and five things to say. Let the air hold the rest.",
      reward: "The treaty is stoppered, and goes on the top shelf. The hedges may yet recover.",
    }
    :social_call => Story {
      opening: "There's nothing to ask for, and a long candle. Say what you like.",
      tip: "There are 31 things that Osmund can smell. Some take more than three bottles.",
      reward: "",
    }
  }
}
