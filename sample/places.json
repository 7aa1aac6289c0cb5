{
  "counties": [
    {"id": "cork", "names": ["Cork", "Corcaigh", "Corcaí"]},
    {"id": "down", "names": ["Down", "An Dún", "An Dúin"]},
    {"id": "kerry", "names": ["Kerry", "Ciarraí"]},
    {"id": "mayo", "names": ["Mayo", "Maigh Eo"]}
  ],
  "parishes": [
    {"id": "buttevant", "county": "cork", "names": ["Buttevant", "Cill na Mallach"]},
    {"id": "inishargy", "county": "down", "names": ["Inishargy", "Inis Mhic Cairrge"]},
    {"id": "dunquin", "county": "kerry", "names": ["Dunquin", "Dún Chaoin"]},
    {"id": "killarney", "county": "kerry", "names": ["Killarney", "Cill Airne"]},
    {"id": "ventry", "county": "kerry", "names": ["Ventry", "Fionntrá"]},
    {"id": "kilmore", "county": "mayo", "names": ["Kilmore", "An Chill Mhór"]}
  ],
  "places": [
    {"id": "ballybeg-buttevant", "parish": "buttevant", "names": ["Ballybeg", "An Baile Beag"], "neighbors": ["springfield", "ballybeg-east"]},
    {"id": "ballybeg-inishargy", "parish": "inishargy", "names": ["Ballybeg", "An Baile Beag"]},
    {"id": "ballybeg-killarney", "parish": "killarney", "names": ["Ballybeg", "An Baile Beag"], "neighbors": ["muckross"]},
    {"id": "ballybeg-ventry", "parish": "ventry", "names": ["Ballybeg", "An Baile Beag", "Ballybegg"], "neighbors": ["knockroe-ventry"]},
    {"id": "ballybeg-east", "parish": "buttevant", "names": ["Ballybeg East", "An Baile Beag Thoir"]},
    {"id": "buttevant-townland", "parish": "buttevant", "names": ["Buttevant", "Cill na Mallach"]},
    {"id": "knockroe-buttevant", "parish": "buttevant", "names": ["Knockroe", "An Cnoc Rua"]},
    {"id": "springfield", "parish": "buttevant", "names": ["Springfield", "Gort an Tobair"]},
    {"id": "coumeenoole", "parish": "dunquin", "names": ["Coumeenoole", "Com Dhíneol"], "neighbors": ["fahan"]},
    {"id": "glebe-dunquin", "parish": "dunquin", "names": ["Glebe", "An Ghléib"]},
    {"id": "muckross", "parish": "killarney", "names": ["Muckross", "Mucros"]},
    {"id": "fahan", "parish": "ventry", "names": ["Fahan", "Fán"]},
    {"id": "knockroe-ventry", "parish": "ventry", "names": ["Knockroe", "An Cnoc Rua"]},
    {"id": "binghamstown", "parish": "kilmore", "names": ["Binghamstown", "An Geata Mór"]},
    {"id": "glebe-kilmore", "parish": "kilmore", "names": ["Glebe", "An Ghléib"]}
  ]
}
