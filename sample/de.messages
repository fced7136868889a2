fallback en

{pressure} = 0,0..4,5
{door} = Vordertür | Hintertür | Kofferraum

low_fuel = Kraftstoffreserve, noch {range}\_km
door_open = {door} schließen
tire_pressure = Reifendruckkontrollsystem: {pressure}\_bar
[end]
