// What a radio's contacts show: each follows from its boat's last good report, and none of them
// changes a frame. The claims about warnings and lists are in lookout.stet.

part of harborradio

type Event = slot_begins | given(Input)

// A boat's last good report, and how many slots have begun since. The count has no limit.
spec data LastWord { report: Report, age: Int }

// The ages are written out, so that a slip in the code's own can't change the law too.
spec fn follows_from(found: Contact?, last: LastWord?) -> Bool {
  word = last else return found is none
  contact = found else return word.age >= 12_000
  contact.boat == word.report.boat
    and contact.fix == word.report.fix
    and contact.age == word.age
    and match contact.standing {
      :current => word.age <= word.report.next_in
      :overdue => word.report.next_in < word.age < 2400
      :lost => 2400 <= word.age < 12_000
    }
}

// After any series of events, a boat's contact is just what its last good report calls for.
fn never_looks_fresher_than_it_is(
  boat: BoatId,
  fix: Fix,
  seed: Int,
  events: [Event],
  watched: BoatId,
) -> ProofOnly<Bool> {
  claim result

  var radio = Radio.new(boat, fix, seed)
  spec var last: LastWord? = none
  for event in events {
    invariant if last is some(word) {
      word.report.boat == watched and radio.sightings.remembers(word.report, word.age)
    } else {
      radio.sightings.is_clear(watched)
    }

    match event {
      :slot_begins => {
        _ = radio.next_slot()
        spec last = if last is some(word) {
          some(LastWord { ..word, age: word.age + 1 })
        } else {
          none
        }
      }
      :given(input) => {
        spec last = if input.report() is some(sent) and sent.boat == watched and watched != boat {
          some(LastWord { report: sent, age: 0 })
        } else {
          last
        }

        give(edit radio, input)
      }
    }
  }

  found = radio.contact(watched)
  proof_only(follows_from(found, last))
}

// Whether two radios differ in nothing but their contacts.
spec fn Radio.is_twin_of(self, other: Radio) -> Bool {
  identical(self, Radio { ..other, sightings: @sightings })
}

// Whatever contacts two radios have, if they're otherwise the same, then they send the same frame
// and stay the same. So no frame ever depends on the lookout.
fn contacts_change_no_frame(edit one: Radio, edit other: Radio, event: Event) -> ProofOnly<Bool> {
  proved require one.is_twin_of(other)

  claim result

  var sends_alike = true
  match event {
    :slot_begins => sends_alike = one.next_slot() == other.next_slot()
    :given(input) => {
      give(edit one, input)
      give(edit other, input)
    }
  }

  proof_only(sends_alike and one.is_twin_of(other))
}
