// Everything that the buyer has entered. The rest of the page is worked out from this.
import json { Json }
import ../decoder/dictionary { Dictionary, Term }
import ../decoder/trade_terms

// The limit keeps a group's total from overflowing.
pub type Quantity = Int where 0 <= it <= 1_000_000_000_000

pub data Line {
  description: Text,
  supplier: Text = "",
  code: Text = "",
  quantity: Quantity? = none,
}

// While `is_sample` is true, the lines are the page's own, and give way to the buyer's.
pub data Workspace { lines: List<Line> = [], terms: List<Term> = [], is_sample: Bool = false }
pub Workspace is Json

pub fn dictionary_with(terms: [Term]) -> Dictionary { Dictionary(trade_terms.all + terms) }

pub type Change = add_lines(List<Line>) | clear_lines

pub fn Workspace.apply(edit self, change: Change) {
  match change {
    :add_lines(lines) => {
      if @is_sample { @lines.clear() }
      @lines.extend(lines)
      @is_sample = false
    }
    :clear_lines => {
      @lines.clear()
      @is_sample = false
    }
  }
}
