// What the claims in ../fill_in.stet mean. They follow "Filling in a line from its possible match"
// in README.md, and are kept apart from the code so that one slip can't change both.
part of fill_in

spec fn stays<T: Equal>(said: T?, now: T?) -> Bool { said == none or now == said }

// Whatever `said` has, `now` has too.
spec fn keeps_everything(said: Part, now: Part) -> Bool {
  stays(said.system(), now.system())
    and stays(said.diameter(), now.diameter())
    and stays(said.spacing(), now.spacing())
    and stays(said.length, now.length)
    and stays(said.head, now.head)
    and stays(said.material, now.material)
    and stays(said.finish, now.finish)
    and stays(said.grade, now.grade)
    and stays(said.drive, now.drive)
    and stays(said.feature, now.feature)
}

spec fn is_from<T: Equal>(now: T?, said: T?, offered: T?) -> Bool { now == said or now == offered }

// Whatever `now` has is from one of the two lines. The exception is for a series such as UNF, which
// gives its spacing only once there's a diameter.
spec fn invents_nothing(said: Part, now: Part, offered: Part) -> Bool {
  is_from(now.system(), said.system(), offered.system())
    and is_from(now.diameter(), said.diameter(), offered.diameter())
    and (is_from(now.spacing(), said.spacing(), offered.spacing())
      or (said.diameter() == none and now.diameter() != none and offered.spacing() == none))
    and is_from(now.length, said.length, offered.length)
    and is_from(now.head, said.head, offered.head)
    and is_from(now.material, said.material, offered.material)
    and is_from(now.finish, said.finish, offered.finish)
    and is_from(now.grade, said.grade, offered.grade)
    and is_from(now.drive, said.drive, offered.drive)
    and (now.feature == said.feature or now.features().all(name => offered.features().has(name)))
}
