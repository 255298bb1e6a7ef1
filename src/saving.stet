// The ledger as JSON. Only the editors, the entries and the dismissals are saved, since the rest
// follows from them.
import json { Json }
import ./address { Address }
import ./ledger { Entry, Ledger, invitees }
import ./ledger_spec { each_follows }
import ./mail { Fingerprint }

data Saved { editors: List<Address>, entries: List<Entry>, dismissed: List<Fingerprint> = [] }

Saved is Json {
  is_saved = true
  version = 2

  // The first version didn't save who was invited, so its latest editors have to stand in.
  fn upgrade(take old: SavedV1) -> Saved {
    entries = old.entries.map(entry => match entry.outcome {
      :applied(_, :invitation) => Entry { ..entry, invited: invitees(entry.mail, old.editors) }
      else => entry
    })

    Saved { editors: old.editors, entries }
  }
}

data SavedV1 { editors: List<Address>, entries: List<Entry> }
SavedV1 is Json

pub data Unreadable { reason: Text }

pub fn encode(ledger: Ledger) -> Text {
  dismissed = ledger.dismissed.keys()
  json.encode(Saved { editors: ledger.editors, entries: ledger.entries, dismissed }) + "\n"
}

pub fn decode(bytes: [u8]) -> Ledger {
  saved = json.decode_saved<Saved>(bytes) catch e { fail Unreadable { reason: "{e}" } }
  rebuild(saved.editors, saved.entries, saved.dismissed)
}

fn rebuild(editors: [Address], entries: [Entry], dismissed: [Fingerprint]) -> Ledger {
  claim succeeds == each_follows(entries)
  claim if succeeds { result.editors == editors and result.entries == entries }
  claim if succeeds {
    every fingerprint: Fingerprint {
      result.dismissed.has(fingerprint) == dismissed.has(fingerprint)
    }
  }

  var ledger = Ledger(editors, dismissed)
  for position, entry in entries {
    invariant ledger.editors == editors and ledger.entries == entries[..position]
    invariant every fingerprint: Fingerprint {
      ledger.dismissed.has(fingerprint) == dismissed.has(fingerprint)
    }

    if not ledger.restore(entry) {
      fail Unreadable { reason: "entry {position + 1} doesn't follow from those before it" }
    }
  }

  ledger
}

// Any ledger that's saved loads again, with the same editors, entries and dismissals.
pub proof fn reads_back(ledger: Ledger) {
  claim decode(encode(ledger)).entries == ledger.entries
  claim decode(encode(ledger)).editors == ledger.editors
  claim every fingerprint: Fingerprint {
    decode(encode(ledger)).dismissed.has(fingerprint) == ledger.dismissed.has(fingerprint)
  }
}
