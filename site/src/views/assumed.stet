// Says what house rules assumed for a line, if anything.
import ../decoder/decode { Reading }
import ../rules/describing

pub view Assumed(reading: Reading) {
  if describing.assumed_values(reading) is some(text) { <span class="assumed">{text}</span> }
}
