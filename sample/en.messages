{range} = 0..999
{speed} = 5..130
{pressure} = 0.0..4.5
{door} = Front door | Rear door | Trunk

low_fuel = Fuel low, {range}\_km left
door_open = {door} open
tire_pressure = Check tire pressure: {pressure}\_bar
speed_limit = Limit {speed} km/h
[end]
