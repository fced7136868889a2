box warning 200x48 sans
  show low_fuel door_open tire_pressure

box banner 180x24 sans
  show speed_limit
  use narrow for de
[end]
