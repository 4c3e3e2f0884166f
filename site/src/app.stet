import ./art/plate { Plate }

view Page() {
  <main class="light"><Plate/></main>
}
