import icons { Icon }
import widgets/tabs
import ./views/bench { Bench }
import ./views/screens { Screen }
import ./views/stock_table { StockTable }
import ./views/summary { Summary }

view Page() {
  <div class="app">
    <header class="masthead">
      <Icon name={icons.bolt}/>
      <hgroup>
        <h1>"Fastener Description Decoder"</h1>
        <p>"Find the differently worded stock lines that are the same part."</p>
      </hgroup>
    </header>
    <main>
      <Summary/>
      <tabs.Tabs
        id="screens"
        aria-label="Views"
        items={Screen.all}
        selected={screens.current}
        on.select={screens.show(value)}
      >
        view label(screen) { {screen.label} }
      </tabs.Tabs>
      <tabs.Panel id="screens">
        match screens.current {
          :bench => <Bench/>
          :stock => <StockTable/>
        }
      </tabs.Panel>
    </main>
  </div>
}
