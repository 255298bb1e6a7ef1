// The manuscripts and their versions. Only this module can change a state or link two versions.
import idmap { Id, IdMap }
import ./address { Address }
import ./steps { State, Step, next_state }

// Manuscripts are numbered from 1, in the order that they were received.
pub type Number = Int where it >= 1

pub fn label(number: Number) -> Text { "MS-{number.zero_pad(4)}" }

// Reads a label, or just its digits.
pub fn parse_label(text: Str) -> Number? {
  Number.of(try text.lower_ascii().trim_prefix("ms-").to_int())
}

pub data Version {
  manuscript: Number,
  ordinal: Int,  // The submission is 1, and the first revision is 2.
  mail: Size,    // The position in the ledger of the mail that brought it.
  replaces: Id<Version>?,
}

pub data Manuscript { author: Address, state: State, latest: Id<Version> }

pub type Manuscripts {
  pub readonly all: List<Manuscript> = [],
  pub readonly versions: IdMap<Version> = IdMap.new(),
}
  // A manuscript's latest version is stored, and is its own.
  claim every at, manuscript in @all {
    @versions.get(manuscript.latest) is some(latest) and latest.manuscript == at + 1
  }

  // A link finds a stored version of the same manuscript. The ordinals fall along the links and
  // stop at 1, so following them never loops.
  claim every id: Id<Version> {
    if @versions.get(id) is some(version) {
      version.ordinal >= 1 and match version.replaces {
        none => version.ordinal == 1
        some(link) => @versions.get(link) is some(earlier)
          and earlier.manuscript == version.manuscript
          and earlier.ordinal == version.ordinal - 1
      }
    }
  }

  // No manuscript is lost, and nothing about one changes once it's accepted, declined or withdrawn.
  claim every method {
    @all.size >= (old @all).size and every at, was in old @all {
      if was.state is :accepted | :declined | :withdrawn { @all[at] == was }
    }
  }

  // A version is never changed or removed.
  claim every method {
    every id: Id<Version> {
      if (old @versions).has(id) { @versions.get(id) == (old @versions).get(id) }
    }
  }

pub fn Manuscripts.new() -> Manuscripts { Manuscripts {} }

pub fn Manuscripts.has(self, number: Number) -> Bool { number <= @all.size }

pub fn Manuscripts.at(self, number: Number) -> read Manuscript {
  require @has(number)

  @all[number - 1]
}

// Adds a manuscript whose first version came in this mail.
pub fn Manuscripts.receive(edit self, author: Address, mail: Size) -> Number {
  claim result == @all.size and @all.size == (old @all).size + 1
  claim every at, was in old @all { @all[at] == was }
  claim @all[result - 1].state == :received and @all[result - 1].author == author

  number: Number = @all.size + 1
  latest = @versions.add(Version { manuscript: number, ordinal: 1, mail, replaces: none })
  @all.push(Manuscript { author, state: :received, latest })
  number
}

// Takes the step that this mail asks for. Returns false if the table doesn't allow it.
pub fn Manuscripts.apply(edit self, number: Number, step: Step, mail: Size) -> Bool {
  require @has(number)
  claim @all.size == (old @all).size
  claim every at, was in old @all { at == number - 1 or @all[at] == was }
  claim match next_state((old @all)[number - 1].state, step) {
    some(next) => result and @all[number - 1].state == next
    none => not result and identical(self, old self)
  }

  // An allowed revision replaces the latest version, and no other step adds one.
  claim if result and step == :revision {
    @versions.get(@all[number - 1].latest) is some(added)
      and added.mail == mail
      and added.replaces == (old @all)[number - 1].latest
  } else {
    identical(@versions, old @versions)
  }

  edit manuscript = @all[number - 1]
  manuscript.state = next_state(manuscript.state, step) else return false
  if step == :revision {
    ordinal = @versions.at(manuscript.latest).ordinal + 1
    revision = Version { manuscript: number, ordinal, mail, replaces: manuscript.latest }
    manuscript.latest = @versions.add(revision)
  }

  true
}

// Returns a manuscript's versions by following the links from its latest one.
pub fn Manuscripts.chain(self, number: Number) -> List<Version> {
  require @has(number)
  claim terminates
  claim every version in result { version.manuscript == number }

  // It has one stored version for each ordinal, from the latest down to the first.
  claim result.size == @versions.at(@at(number).latest).ordinal
  claim every back, version in result {
    version.ordinal == result.size - back and any id: Id<Version> { @versions.get(id) == version }
  }

  var id = @at(number).latest, chain = List<Version>()
  loop {
    decreases @versions.at(id).ordinal
    invariant chain.size + @versions.at(id).ordinal == @versions.at(@at(number).latest).ordinal
    invariant every back, each in chain {
      each.ordinal == @versions.at(@at(number).latest).ordinal - back
        and any stored: Id<Version> { @versions.get(stored) == each }
    }

    version = @versions.at(id)
    chain.push(version)
    id = version.replaces else return chain
  }
}
