// The whole page, put together from its views.
import site
import widgets/toasts
import ./album { Album, Camera }
import ./keys
import ./portraits { Portraits }
import ./stage { Stage }
import ./timeline { Timeline }
import ./tools { Tools }

const config = site.Config { wasm: ["site/src/pumpkin"] }

view Page() {
  <main class="dark" on.keydown={keys.press(event)}>
    <header>
      <h1>"A Pumpkin " <em>"Through November"</em></h1>
      <p>"After Halloween, every face gets a second expression that nobody planned."</p>
    </header>
    <div class="porch"><div class="picture"><Stage/><Camera/></div><Timeline/></div>
    <div class="panel"><Tools/><Portraits/><Album/><keys.Help/></div>
    <toasts.ToastList/>
  </main>
}
