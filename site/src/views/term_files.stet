// Moves the buyer's own terms to and from a file, as a backup or for a colleague.
import browser
import icons { Icon }
import json
import uploads
import widgets/toasts
import ../decoder/dictionary { Term }
import ../state

pub view TermFiles() {
  <button
    class="ghost"
    disabled={state.terms.is_empty()}
    on.click={Files.download(
      File([json.encode(state.terms.filter(is_complete))], "fastener-terms.json")
    )}
  >
    <Icon name={icons.download}/>"Save my terms"
  </button>
  <uploads.FileButton class="ghost" accept=".json" on.files={for file in value { load(file) }}>
    <Icon name={icons.file_up}/>"Load terms"
  </uploads.FileButton>
}

action load(file: File) {
  queue if running

  text = await Files.read_text(file) else ""
  if json.try_decode<List<Term>>(text) is some(terms) and terms.all(is_complete) {
    state.apply(:teach(terms))
    toasts.show("Loaded {terms.size.with_noun("term")}.", kind: :success)
  } else {
    toasts.show("That isn't a file of terms from this page.", kind: :error)
  }
}

fn is_complete(term: Term) -> Bool {
  not dictionary.key_of(term.phrase).is_empty() and not term.has_gap()
}
