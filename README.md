# Before the Oil Thickens

`thickens` ages spilled oil under many weather histories, and tells responders how long each kind of skimmer will remain useful.
