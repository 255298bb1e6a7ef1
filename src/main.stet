// msledger: reads the command line, runs one command and prints its result.
import cli
import io
import system
import extra/mbox
import ./address { Address }
import ./by_hand { Request, Role }
import ./folder
import ./ledger { MailNumber }
import ./manuscripts { Number }
import ./trouble { Trouble }
import ./views

// Tracks a journal's manuscripts from its exported inbox.
data Options {
  folder: cli.File?,  // where the ledger and its files are kept (default: manuscripts)
  command: Command,
}

type Command =
  | editors(address: Addresses)  // start a ledger, or replace its list of editors
  | import(mbox: Exports)        // record the new mail in these mbox files
  | waiting                      // list what is waiting on whom
  | history(manuscript: Text)    // show one manuscript's mail, versions and files
  | unplaced(Listing)            // list the mail that was rejected or couldn't be placed
  | place(Placing)               // place a mail by hand
  | dismiss(mail: MailNumbers)   // take this mail off the list of unplaced mail

type Addresses = List<Text> where it.size > 0
type Exports = List<cli.File> where it.size > 0
type MailNumbers = List<MailNumber> where it.size > 0

data Listing {
  all: Bool,  // list dismissed mail too
}

data Placing {
  mail: MailNumber,   // its number in the MAIL column
  role: Role,         // submission, revision, report, invitation, withdrawal or correspondence
  manuscript: Text?,  // where it goes, unless it's a submission
  placed_for: Text?,  // count it as sent by this address
  mbox: cli.File?,    // an export that has it, if it has attachments
}

Options is cli.Cli { folder as "--folder DIR", command as "COMMAND" }

Placing is cli.Cli {
  mail as "MAIL",
  role as "ROLE",
  manuscript as "MANUSCRIPT",
  placed_for as "--for ADDRESS",
  mbox as "--mbox FILE"
}

fn run(ledger_folder: Path, command: Command) -> Text {
  match command {
    :editors(texts) => {
      editors = Set.of(texts.map(text => parse_address(text))).keys()
      folder.set_editors(ledger_folder, editors)
      "Editors: {editors.map(editor => "{editor}").join(", ")}\n"
    }
    :import(exports) =>
      views.imported(folder.import_mail(ledger_folder, exports.map(file => file.path())))
    :waiting => views.waiting_list(folder.load(ledger_folder))
    :history(name) => history(ledger_folder, name)
    :unplaced(listing) => views.unplaced(folder.load(ledger_folder), listing.all)
    :place(placing) => place_by_hand(ledger_folder, placing)
    :dismiss(given) => {
      numbers = Set.of(given).keys()
      folder.dismiss(ledger_folder, numbers)
      "Dismissed: {numbers.map(number => "{number}").join(", ")}\n"
    }
  }
}

fn parse_address(text: Str) -> Address {
  Address.parse(text) else fail cli.invalid("msledger", "{text} isn't a mail address")
}

fn parse_manuscript(name: Str) -> Number {
  manuscripts.parse_label(name)
    else fail cli.invalid("msledger", "{name} isn't a manuscript number, such as MS-0007 or 7")
}

fn place_by_hand(ledger_folder: Path, placing: Placing) -> Text {
  manuscript = placing.manuscript.map(name => parse_manuscript(name))
  placed_for = placing.placed_for.map(text => parse_address(text))
  if (placing.role == :submission) != (manuscript is none) {
    fail cli.invalid("msledger", "every role but submission takes a manuscript")
  }

  request = Request { mail: placing.mail, role: placing.role, manuscript, placed_for }
  ledger = folder.place_by_hand(
    ledger_folder,
    request,
    placing.mbox?.path(),
  ) catch by_hand.Refusal(refusal) {
    fail Trouble { message: "mail {request.mail} can't be placed: {refusal.message()}" }
  }

  views.placed(ledger)
}

fn history(ledger_folder: Path, name: Str) -> Text {
  number = parse_manuscript(name)
  ledger = folder.load(ledger_folder)
  if not ledger.manuscripts.has(number) {
    fail Trouble { message: "there's no manuscript {manuscripts.label(number)}" }
  }

  views.history(ledger, number, ledger_folder.display())
}

fn report(message: Str) -> u8 { io.report(1, "msledger: {system.unquoted_line(message)}") }

fn main() -> u8 {
  options = cli.read<Options>("msledger") catch e { return cli.report(e) }
  ledger_folder: Path = options.folder?.path() else "manuscripts"
  output = run(ledger_folder, options.command) catch e {
    return match e {
      cli.Error(mistake) => cli.report(mistake)
      Trouble(trouble) => report(trouble.message)
      io.Error(failure) => report("{failure}")
      mbox.TooLargeError(failure) => report("{failure}")
    }
  }

  io.with_stdout(add => add(output)) catch e { return report("the output is incomplete: {e}") }
  0
}
