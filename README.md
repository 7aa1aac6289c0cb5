# Which Ballybeg Is Meant

A broker that works out which of many same-named places a field note concerns, and sends it to the researchers for that area.
