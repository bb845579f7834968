import ./views/map { TownMap }

view Page() {
  <main><TownMap/></main>
}
