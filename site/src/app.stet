import ./views/card_view { CardView }

view Page() {
  <main class="stage"><CardView/></main>
}
