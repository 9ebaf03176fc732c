// Moves the buyer's own terms and rules to and from a file, as a backup or for a colleague.
import browser
import icons { Icon }
import json { Json }
import uploads
import widgets/toasts
import ../decoder/dictionary { Term }
import ../rules/rule { Rule }
import ../state

data Backup is Json { terms: List<Term>, rules: List<Rule> }

pub view TermFiles() {
  <button
    class="ghost"
    disabled={state.terms.is_empty() and state.rules.is_empty()}
    on.click={save()}
  >
    <Icon name={icons.download}/>"Save my terms"
  </button>
  <uploads.FileButton class="ghost" accept=".json" on.files={for file in value { load(file) }}>
    <Icon name={icons.file_up}/>"Load terms"
  </uploads.FileButton>
}

fn save() {
  backup = Backup { terms: state.terms.filter(is_complete), rules: state.rules }
  Files.download(File([json.encode(backup)], "fastener-terms.json"))
}

fn read_backup(text: Str) -> Backup? {
  // A file from before there were rules is just a list of terms.
  if json.try_decode<List<Term>>(text) is some(terms) { return Backup { terms, rules: [] } }

  // Skipping a misspelled condition would apply its rule to lines that it wasn't meant for.
  json.decode_strict<Backup>(text) catch _ { return none }
}

action load(file: File) {
  queue if running

  text = await Files.read_text(file) else ""
  if read_backup(text) is some(backup) and backup.terms.all(is_complete) {
    state.apply(:load(backup.terms, backup.rules))
    rules = if backup.rules.is_empty() { "" } else { " and {backup.rules.size.with_noun("rule")}" }
    toasts.show("Loaded {backup.terms.size.with_noun("term")}{rules}.", kind: :success)
  } else {
    toasts.show("That isn't a file of terms from this page.", kind: :error)
  }
}

fn is_complete(term: Term) -> Bool {
  not dictionary.key_of(term.phrase).is_empty() and not term.has_gap()
}
