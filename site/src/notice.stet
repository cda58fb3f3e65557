// An announcement as it's spelled out on the big sign.
import icons { Icon }
import ./board { Announcement, gate_name }
import ./cast { Traveler }
import ./figure { Portrait }
import ./flaps { Flaps }

pub view Notice(announcement: Announcement, group: List<Traveler>) {
  <div class="notice">
    match announcement {
      :move(flight, gate) => {
        <FlightName traveler={group[flight]}/>
        <span class="part">
          <Icon name={icons.arrow_right}/>
          <Flaps text={gate_name(gate)} color="#ffc933"/>
        </span>
      }
      :swap(first, second) => {
        <FlightName traveler={group[first]}/>
        <span class="part">
          <Icon name={icons.arrow_left_right}/>
          <FlightName traveler={group[second]}/>
        </span>
      }
      :takeover(flight, leaver) => {
        <FlightName traveler={group[flight]}/>
        <span class="part">
          <Icon name={icons.arrow_right}/>
          <span class="old-gate" aria-hidden="true">
            <Flaps text={group[leaver].city} color={group[leaver].person.color}/>
            <small>"’s old gate"</small>
          </span>
        </span>
      }
    }
  </div>
}

// Blank tiles fill it out to `width`, which lines up a column of them.
pub view FlightName(traveler: Traveler, width: Size = 0) {
  <span class="flight">
    <Portrait person={traveler.person}/>
    <Flaps text={traveler.city.pad_end(width)} color={traveler.person.color}/>
  </span>
}
