// The twelve yaks, and what each kind of animal is capable of.
import ./route { Effort }
import ./snow { Millimeters, Percent }

// `legs` is how well it wades, `weight` is the share of loose snow that its step packs, and
// `boldness` is how much more it will attempt when it's fresh than when it's spent.
pub table Build | legs: Int | weight: Percent | boldness: Int {
  bull          | 90        | 55              | 70
  ox            | 70        | 50              | 55
  cow           | 55        | 45              | 40
  old_cow       | 45        | 40              | 30
  yearling      | 35        | 30              | 35
  calf          | 12        | 12              | 25
}

pub table Name | title: Str | build: Build {
  dorje        | "Dorje"    | :bull
  karma        | "Karma"    | :bull
  norbu        | "Norbu"    | :ox
  gyalo        | "Gyalo"    | :ox
  lhamo        | "Lhamo"    | :cow
  lulu         | "Lulu"     | :calf
  pema         | "Pema"     | :cow
  puchu        | "Puchu"    | :calf
  metok        | "Metok"    | :cow
  momo         | "Momo"     | :calf
  tashi        | "Tashi"    | :yearling
  ama          | "Ama"      | :old_cow
}

// A cow's calf, or a calf's mother.
pub table kin_of(name: Name) -> Name? {
  :lhamo => :lulu
  :lulu  => :lhamo
  :pema  => :puchu
  :puchu => :pema
  :metok => :momo
  :momo  => :metok
  else   => none
}

// The effort of a step on firm ground.
pub const firm_effort = 2

// Wading takes effort by the square of the depth, so a drift is much worse than two of half its
// size.
pub fn Build.effort(self, loose: Millimeters) -> Effort {
  centimeters = loose / 10
  firm_effort + centimeters * centimeters / @legs
}

test "every cow has a calf of her own" {
  name = each(Name.all)
  expect (kin_of(name) is not none) == (name.build is :cow | :calf)
  if kin_of(name) is some(kin) { expect kin_of(kin) == name and kin.build != name.build }
}

test "snow that a bull strides through is a struggle for a calf" {
  expect Build.bull.effort(0) == 2 and Build.calf.effort(0) == 2
  expect Build.bull.effort(300) == 12 and Build.calf.effort(300) == 77
}

pub fn list_of(names: [Name]) -> Text {
  titles = names.map(name => name.title)
  last = titles.last() else return "Nobody"
  if titles.size == 1 { last } else { "{titles[..titles.size - 1].join(", ")} and {last}" }
}

test list_of {
  [:ama]                => "Ama"
  [:ama, :lulu, :dorje] => "Ama, Lulu and Dorje"
}
