import ../rules/errands { Errand }
import ../rules/scripts { played }
import ./frame { frame_at }

fn tag_texts(errand: Errand, script: Str) -> List<Text> {
  tags_for(frame_at(played(errand, script), 9.0).wisps, 14.0).map(tag => tag.text)
}

test "a tag names a cloud's scent and where it came from, strongest first" {
  expect tag_texts(:mushrooms, "me danger not")
    == ["not · turn 1", "danger · turn 1", "me · turn 1"]
  expect tag_texts(:yesterday, "wait") == ["not · yesterday", "not · yesterday"]
  expect tag_texts(:lost_bottle, "me gift, wait")
    == ["not · Osmund's", "gift · turn 1", "me · turn 1"]
}

test "a cloud that lasted the night is yesterday's, whoever let it out" {
  expect tag_texts(:mushrooms, "me danger not, tomorrow") == ["not · yesterday", "not · yesterday"]
  expect tag_texts(:lost_bottle, "me gift, tomorrow, wait, tomorrow") == ["not · yesterday"]
}

test "of two clouds in one place, only the stronger is tagged" {
  expect tag_texts(:sugar, "me, me").filter(text => text.starts_with("me")) == ["me · turn 2"]
}
