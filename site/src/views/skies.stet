// Pictures and words for the weather.
import icons { Icon }
import ../rules/weather { Sky }

pub view SkyIcon(sky: Sky) {
  <Icon
    name={match sky {
      :sun => icons.sun
      :drizzle => icons.cloud_sun_rain
      :showers => icons.cloud_drizzle
      :downpour => icons.cloud_rain_wind
      :storm => icons.cloud_lightning
    }}
  />
}

pub fn rain_range(sky: Sky) -> Text {
  if sky.least == sky.most { "{sky.most}" } else { "{sky.least}–{sky.most}" }
}
