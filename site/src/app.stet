import icons { Icon }
import widgets/tabs
import widgets/toasts
import ./state
import ./views/bench { Bench }
import ./views/dictionary_screen { DictionaryScreen }
import ./views/line_dialog { LineDialog }
import ./views/lots { Groups, PossibleMatches }
import ./views/rules_screen { RulesScreen }
import ./views/screens { Screen }
import ./views/stock_table { StockTable }
import ./views/summary { Summary }
import ./views/teach_dialog { TeachDialog }
import ./views/toolbar { Toolbar }

view Page() {
  <div class="app">
    <header class="masthead">
      <Icon name={icons.bolt}/>
      <hgroup>
        <h1>"Fastener Description Decoder"</h1>
        <p>"Find the differently worded stock lines that are the same part."</p>
      </hgroup>
      <Toolbar/>
    </header>
    <main>
      if state.is_unsaved {
        <p class="alert danger" role="alert">
          "This browser couldn't save your work. Export what you need before you leave the page."
        </p>
      }
      if state.is_unreadable {
        <p class="alert warning" role="alert">
          "What this browser had saved couldn't be read, so the sample is showing."
        </p>
      }
      <Summary/>
      <tabs.Tabs
        id="screens"
        aria-label="Views"
        items={Screen.all}
        selected={screens.current}
        on.select={screens.show(value)}
      >
        view label(screen) { {screen.label} }
      </tabs.Tabs>
      <tabs.Panel id="screens">
        match screens.current {
          :bench => <Bench/>
          :stock => <StockTable/>
          :groups => <Groups/>
          :possible => <PossibleMatches/>
          :dictionary => <DictionaryScreen/>
          :rules => <RulesScreen/>
        }
      </tabs.Panel>
    </main>
    <LineDialog/>
    <TeachDialog/>
    <toasts.ToastList/>
  </div>
}
