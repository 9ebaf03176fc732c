import icons { Icon }
import ./views/bench { Bench }

view Page() {
  <div class="app">
    <header class="masthead">
      <Icon name={icons.bolt}/>
      <hgroup>
        <h1>"Fastener Description Decoder"</h1>
        <p>"Find the differently worded stock lines that are the same part."</p>
      </hgroup>
    </header>
    <main><Bench/></main>
  </div>
}
