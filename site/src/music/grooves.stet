// Patterns to start from.
import ./pattern { Pattern }

pub table Groove | title: Str            | notation: Str {
  anyone_home    | "Anyone home?"        | "B-ss----B--bS---B-ss--------S-s-"
  backbeat       | "First backbeat"      | "B---S---B-b-S---B---S---B-b-S---"
  tresillo       | "Tresillo"            | "B--b--S---------B--b--S-----s-s-"
  clave          | "Son clave"           | "S--S--S-----b-------S-S-----b---"
  rumba          | "Rumba"               | "B--sS-s-B---S---B--sS-s-----S-ss"
  haircut        | "Shave and a haircut" | "B---s-s-B---S-------------------"
}

pub fn Groove.pattern(self) -> Pattern {
  Pattern.parse(@notation) else panic("a groove's notation is well formed")
}

test "every groove has strokes" { expect not each(Groove.all).pattern().is_silent() }
