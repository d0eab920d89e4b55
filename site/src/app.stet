import ./stage/stadium { Stadium }

view Page() {
  <div class="page dark">
    <header><h1>"Lead the Stadium"</h1></header>
    <main>
      <section class="stage"><Stadium/></section>
    </main>
  </div>
}
