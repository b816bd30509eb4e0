// The keyboard's shortcuts. The same list is shown in the help.
import widgets/shortcuts
import ./game
import ./rules/room { Casement }
import ./rules/scents { Scent }

pub type Shortcut =
  | bottle(Scent)
  | uncork
  | wait
  | step(Int, Int)
  | window(Casement)
  | open(game.Sheet)
  | look(Int)
  | take_back
  | hint
  | crib

fn command(id: Shortcut, label: Str, keys: shortcuts.Keys) -> shortcuts.Command<Shortcut> {
  shortcuts.Command { id, label, keys }
}

// The plain up and down arrows are left to scroll the page.
pub live commands: List<shortcuts.Command<Shortcut>> = [
  command(:bottle(:you), "The bottle of you", "1"),
  command(:bottle(:me), "The bottle of me", "2"),
  command(:bottle(:gift), "The bottle of gift", "3"),
  command(:bottle(:danger), "The bottle of danger", "4"),
  command(:bottle(:denial), "The bottle of not", "5"),
  command(:uncork, "Uncork", "u"),
  command(:wait, "Wait", "w"),
  command(:step(-1, 0), "Step back", "left"),
  command(:step(1, 0), "Step closer", "right"),
  command(:step(0, -1), "Step toward the windows", "shift+up"),
  command(:step(0, 1), "Step away from them", "shift+down"),
  command(:window(:left), "Left window", "l"),
  command(:window(:right), "Right window", "r"),
  command(:open(:phrasebook), "Phrasebook", "p"),
]

// While the guest is looking back, these take the arrows over.
pub live looking_commands: List<shortcuts.Command<Shortcut>> = [
  command(:look(-1), "Earlier", "left"),
  command(:look(1), "Later", "right"),
]

pub live rehearsing_commands: List<shortcuts.Command<Shortcut>> = [
  command(:take_back, "Take back", "z"),
  command(:hint, "Hint", "h"),
]

pub live crib_commands: List<shortcuts.Command<Shortcut>> = [command(:crib, "Follow my crib", "c")]

live available = if game.recalled is not none {
  @looking_commands + @commands
} else if game.is_rehearsing {
  @rehearsing_commands + @commands
} else if game.next_in_crib is not none {
  @crib_commands + @commands
} else {
  @commands
}

var listener = shortcuts.Listener()

// A key that's held down mustn't burn the whole candle.
pub fn press(key: KeyEvent) {
  if key.repeat or game.sheet is not none { return }
  shortcut = @listener.press(key, @available) else return
  match shortcut {
    :bottle(scent) => game.toggle(scent)
    :uncork => game.uncork()
    :wait => game.play(:wait)
    :step(across, along) => game.play(game.step(across, along))
    :window(window) => game.play(:swing(window))
    :open(sheet) => game.open_sheet(sheet)
    :look(by) => game.look(by)
    :take_back => game.take_back()
    :hint => game.ask_for_hint()
    :crib => game.follow_crib()
  }
}
