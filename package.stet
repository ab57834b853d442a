stet 55 sha384:26ddffcae810c9e652173bd82c143449b901fbec22662ef3d37be99e9c436ea6b13803723d2f2c6d0cbd96cded67af8a

// All that this program may access. If its code needs more, stet check says what to add.
limits src/main.stet
  may run nothing
  may edit $HOME/.local/state/yaks, $LOCALAPPDATA/yaks, $XDG_STATE_HOME/yaks

  // Snow is laid down once, and after that only feet and the weather change it.
  only src/pass may use src/snow.Snowfield.new
  only src/journey may use src/pass.generate
  only src/journey may use src/weather.Weather.work_on
  only src/journey, src/walking may use src/snow.Snowfield.trample
  only src/weather may use src/snow.Snowfield.add_snowfall
  only src/weather may use src/snow.Snowfield.melt
  only src/weather may use src/snow.Snowfield.drift
