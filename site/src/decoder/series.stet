// The words that stand for a spacing, such as UNC and "coarse".
import ../parts/part { Thread }
import ../parts/threads
import ./dictionary { Series }
import ./phrases { Mention }
import ./scan { Doubt, Scan }
import ./trade_terms

// A definite word can give a spacing. A vague one can only be checked against one.
pub data SeriesWords { definite: List<Mention>, vague: List<Mention> = [] }

// A screw that cuts its own thread has a coarse and a fine of its own, so there those words are
// vague, unless the line says UNC or UNF. They're hidden until `apply`, so that they don't pass for
// a spacing that was read.
pub fn find(edit line: Scan, mentions: [Mention]) -> SeriesWords {
  all = mentions.filter(it => it.fact is :series(_))
  has_own_thread =
    mentions.any(it => it.fact is :feature(name) and trade_terms.own_thread_features.has(name))
  if not has_own_thread or all.any(it => it.fact is :series(:unc | :unf)) {
    return SeriesWords { definite: all }
  }

  vague = all.filter(it => it.fact is :series(:coarse | :fine))
  line.hide(phrases.positions(vague))
  SeriesWords { definite: all.filter(it => it.fact is :series(:metric)), vague }
}

pub fn apply(edit line: Scan, found: SeriesWords) {
  apply_each(edit line, found.definite)
  if found.vague.is_empty() { return }

  line.unhide(phrases.positions(found.vague))
  if line.part.has(:spacing) {
    for mention in found.vague { line.mark(mention.start, mention.end, :gives(:spacing)) }
    apply_each(edit line, found.vague)
  } else {
    why = "This screw cuts its own thread, so “coarse” or “fine” gives no spacing."
    line.leave_unread(Doubt(:spacing, phrases.positions(found.vague), why))
  }
}

fn apply_each(edit line: Scan, mentions: [Mention]) {
  for mention in mentions {
    :series(series) = mention.fact else continue
    if apply_one(edit line, series) { continue }
    why = "“{series.label}” doesn't settle on one spacing that fits this size."
    line.leave_unread(Doubt(:spacing, scan.between(mention.start, mention.end), why))
  }
}

// Checks the series against the thread, and gives the thread the system and spacing that it lacks.
// Returns false if the two disagree, or if the series doesn't settle on one spacing at this size.
fn apply_one(edit line: Scan, series: Series) -> Bool {
  thread = line.part.thread else Thread { system: series.system else return false }
  if (series.system else thread.system) != thread.system { return false }
  line.part.thread = thread
  diameter = thread.diameter else return true
  if series == :metric { return true }

  row = threads.standard(thread.system, diameter)
  is_fine = series is :unf | :fine
  (usual, opposite) = if is_fine { (row.fine, row.coarse) } else { (row.coarse, row.fine) }
  implied = usual else {
    // With no one standard, a spacing only has to be on the right side of the other series.
    given = thread.spacing else return false
    other = opposite else return true
    is_finer = (given.units > other.units) == (thread.system == :inch)
    return given != other and is_finer == is_fine
  }

  if thread.spacing is not none { return thread.spacing == implied }
  line.part.thread = Thread { ..thread, spacing: implied }
  line.explain(:spacing, "This is the standard {series.label} spacing for the diameter.")
  true
}
