import ./views/questionnaire { Questionnaire }

view Page() {
  <main class="sheet">
    <h1>"Photo License Quote"</h1>
    <div class="desk">
      <Questionnaire/>
    </div>
  </main>
}
