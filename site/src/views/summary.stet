// How the whole stock list came out.
import ../state
import ../stock/analysis { Status }

pub view Summary() {
  total = state.stock.entries.size

  <section class="summary" aria-label="Summary">
    <p>
      <strong>{total.with_noun("stock line")}</strong>
      if state.is_sample {
        <span class="badge">"Sample, until you paste your own"</span>
      }
    </p>
    <ul>
      for status in Status.all {
        <li data-status={status}>
          "{status.label} " <b>{state.stock.count(status).with_commas()}</b>
        </li>
      }
    </ul>
    <div class="bar" aria-hidden="true">
      for status in Status.all {
        <div data-status={status} style.flex-grow="{state.stock.count(status)}"></div>
      }
    </div>
  </section>
}
