import site
import ./page/stage { Stage }

const config = site.Config { base: "./", wasm: ["site/src/engine"] }

view Page() {
  <main class="dark"><Stage/></main>
}
