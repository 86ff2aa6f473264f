import ./views/screen { Screen }

view Page() {
  <main class="dark">
    <header>
      <h1>"Behind the Cotton Screen"</h1>
    </header>
    <Screen/>
  </main>
}
