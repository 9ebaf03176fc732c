// The buyer's workspace, which is kept in the browser, and what's worked out from it.
import storage
import ./stock/analysis { analyze }
import ./stock/sample
import ./stock/workspace { Workspace }

live saved = storage.slot("workspace", Workspace { lines: sample.lines, is_sample: true })

pub live terms = @saved.value.terms
pub live is_sample = @saved.value.is_sample
pub live book = workspace.dictionary_with(@terms)
pub live stock = analyze(@saved.value.lines, @book)
