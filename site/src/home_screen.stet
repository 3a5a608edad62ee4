// The first screen.
import ../../src/overview
import ./layout { Shell }
import ./my_engines { MyEngines }

view HomeScreen(edit season: Text? = none) at "/" in Shell {
  live shown = await Server.overview.season(@season)

  <MyEngines shown={@shown} on.pick_season={@season = value}/>
}
