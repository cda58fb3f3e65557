// The first screen, which explains the game and starts it.
import ./cast { group_for }
import ./figure { Figure }
import ./flaps { Flaps }
import ./planner { largest_group }

pub view Welcome() {
  <div class="welcome">
    <h1 aria-label="Now Boarding Somewhere Else">
      <Words words={["Now", "Boarding"]} color="#f4f1e8"/>
      <Words words={["Somewhere", "Else"]} color="#ffc933"/>
    </h1>
    <p class="pitch">
      "You're minding a tour group, and their flights keep being moved. Keep everyone's latest gate "
      "in your head for five days, and find out whether old answers are what trip you."
    </p>
    <Lineup/>
  </div>
}

view Words(words: List<Text>, color: Literal) {
  <span class="words">
    for word in words { <Flaps text={word} color={color}/> }
  </span>
}

view Lineup() {
  <ul class="lineup" aria-label="Monday's group">
    for traveler in group_for(1, 0, largest_group) key traveler.city {
      <li><Figure person={traveler.person}/>{traveler.person.called}</li>
    }
  </ul>
}
