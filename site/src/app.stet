import ./wall { Wall }

view Page() {
  <main class="light">
    <h1>"Catch the Palolo Night"</h1>
    <div class="shore">
      <section class="workshop"><Wall/></section>
    </div>
  </main>
}
