import ./diagram { Diagram }

view Page() {
  <main><Diagram/></main>
}
