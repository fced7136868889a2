fallback en
replace sans with gothic

{door} = 前のドア | 後ろのドア | トランク

low_fuel = 燃料残りわずか、あと{range}\_km
door_open = {door}が開いています
tire_pressure = タイヤ空気圧 {pressure}\_bar
speed_limit = 制限速度{speed}\_km/h
[end]
