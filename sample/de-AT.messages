fallback de

door_open = {door} offen
[end]
