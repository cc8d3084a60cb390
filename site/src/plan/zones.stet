// The words for how hard to ride.
import ./pieces { piece_at }

// A word for how hard to ride, and the share of FTP that it stands for if no number is given.
pub table Zone | percent: Int {
  easy         | 55
  warm_up      | 55
  cool_down    | 55
  endurance    | 68
  tempo        | 83
  sweet_spot   | 90
  threshold    | 100
  hard         | 105
  on           | 105
  vo2          | 115
  anaerobic    | 135
  sprint       | 180
}

pub fn Zone.is_easy(self) -> Bool { self is :easy | :warm_up | :cool_down }

pub table zone_named(word: Str) -> Zone? {
  "easy" or "rest" or "recovery" or "recover" or "off" or "spin" or "z1" => :easy
  "cool"                          => :easy
  "warm" or "warmup" or "wu"      => :warm_up
  "cooldown" or "cd"              => :cool_down
  "endurance" or "z2"             => :endurance
  "tempo" or "z3"                 => :tempo
  "sweet" or "sweetspot" or "sst" => :sweet_spot
  "threshold" or "ftp" or "z4"    => :threshold
  "hard"                          => :hard
  "on"                            => :on
  "vo2" or "z5"                   => :vo2
  "anaerobic" or "z6"             => :anaerobic
  "sprint" or "sprints" or "z7"   => :sprint
  else                            => none
}

// As in "off the saddle" or "40% of FTP".
pub fn is_no_zone(pieces: [Text], at: Size) -> Bool {
  match pieces[at] {
    "on" | "off" => piece_at(pieces, at + 1) is "the" | "a" | "an" | "your"
    "ftp" | "threshold" =>
      piece_at(pieces, if piece_at(pieces, at - 1) == "of" { at - 2 } else { at - 1 }) == "%"
    else => false
  }
}
