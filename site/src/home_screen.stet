// The first screen, which is different for owners and for staff.
import ../../src/account
import ../../src/overview
import ./fleet { Fleet }
import ./layout { Shell }
import ./my_engines { MyEngines }

view HomeScreen(edit season: Text? = none) at "/" in Shell {
  live me = await Server.account.me()
  live shown = await Server.overview.season(@season)

  if @me.is_staff {
    <Fleet shown={@shown} is_manager={@me.is_manager} on.pick_season={@season = value}/>
  } else {
    <MyEngines shown={@shown} on.pick_season={@season = value}/>
  }
}
