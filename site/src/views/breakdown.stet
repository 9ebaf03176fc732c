// Everything about one description. `children` is the field that it's typed in.
import ../decoder/decode { Reading }
import ./blueprint { Blueprint }
import ./marked { Marked }
import ./stages { Stages }

pub view Breakdown(reading: Reading, children: view()) {
  <div class="halves">
    <div class="stack">
      children()
      <Marked pieces={reading.pieces} has_captions={true}/>
      <Stages reading={reading}/>
    </div>
    <div class="stack">
      <Blueprint part={reading.part}/>
    </div>
  </div>
}
