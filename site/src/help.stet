// How to play. It's shown from the title screen, and while a flight is paused.
import icons { Icon }
import ./rules/cloud
import ./rules/flight
import ./rules/weather

pub view Rules() {
  <ul class="rules">
    <Rule icon={icons.bird} title="Hold to beat, let go to glide.">
      "Use Space, the up arrow, the mouse or a finger. Beating tires her, and gliding rests her."
    </Rule>
    <Rule icon={icons.cloud} title="Beats over lakes and marshes make cloud.">
      "One lifts {weather.low_scoop} units of water from down in the mist, and {weather.high_scoop} "
      "from above it. Dry ground gives none. Under a cloud, the water goes to that cloud."
    </Rule>
    <Rule icon={icons.cloud_rain} title="A cloud of {cloud.storm_water} becomes a storm.">
      "It drifts on the wind, and is raining by the time she comes around. Drops on the ground show "
      "where."
    </Rule>
    <Rule icon={icons.apple} title="Water the orchards, and spare the hay.">
      "Each unit that lands ripens one tree, or spoils one stack."
    </Rule>
    <Rule icon={icons.feather} title="Leave her a way home.">
      "Clouds lift her, but rain drags her down. She has {flight.circuits} circuits to fly, and each "
      "scrape on the ground costs one of her three plumes."
    </Rule>
    <Rule icon={icons.mountain} title="The eyrie is up in thin air.">
      "Choose it on the title. Above the dashed line, only the strong updraft of a cloud of "
      "{cloud.strong_water} or more lifts her, and a beat lifts her only in one. To get home she must "
      "finish her last circuit at least as high as the eyrie, on its spire."
    </Rule>
    <Rule icon={icons.chevrons_up} title="Leave a cloud for the approach.">
      "That's the violet stretch before the eyrie. Outlines show where the strong updrafts will be at "
      "dusk if she lifts no more water, and Way home says whether she'll pass under one there. She "
      "still has to climb in time, and a cloud that becomes a storm may rain itself out first."
    </Rule>
  </ul>
}

view Rule(icon: icons.Drawing, title: Str, children: view()) {
  <li>
    <Icon name={icon}/>
    <p><strong>{title}</strong>" " children()</p>
  </li>
}
