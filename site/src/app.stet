// An editor that fits spoken descriptions into the silences of a film.
import ./event_list { EventList }
import ./project

view Page() {
  <main>
    <h1>{project.film.title}</h1>
    <EventList/>
  </main>
}
