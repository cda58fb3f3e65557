import ./welcome { Welcome }

view Page() {
  <main class="dark">
    <Welcome/>
  </main>
}
