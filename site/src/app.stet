import ./views/verdict { Verdict }

view Page() {
  <header class="masthead dark">
    <div class="page-width">
      <Verdict/>
    </div>
  </header>
}
