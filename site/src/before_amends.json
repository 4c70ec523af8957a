{"climate":"gentle","year":7,"moves":[],"bests":[],"career":{"number":7,"steps":[{"week":[{"card":24,"gate":"runs"},{"card":29,"gate":"runs"},{"card":35,"gate":"runs"}]},{"week":[{"card":5,"gate":"runs"},{"card":10,"gate":"runs"},{"card":13,"gate":"runs"},{"card":16,"gate":"runs"}]},{"week":[]},{"week":[{"card":32,"gate":"runs"},{"card":37,"gate":"runs"},{"card":41,"gate":"runs"}]},{"week":[{"card":7,"gate":"suit"},{"card":27,"gate":"suit"}]},{"week":[{"card":1,"gate":"suit"},{"card":45,"gate":"suit"}]},{"week":[{"card":4,"gate":"pairs"},{"card":6,"gate":"pairs"},{"card":38,"gate":"runs"},{"card":43,"gate":"runs"},{"card":47,"gate":"runs"},{"card":48,"gate":"runs"}]},{"week":[]},{"week":[{"card":20,"gate":"pairs"},{"card":23,"gate":"pairs"},{"card":50,"gate":"pairs"},{"card":51,"gate":"pairs"}]},{"week":[{"card":9,"gate":"pairs"},{"card":11,"gate":"pairs"},{"card":12,"gate":"pairs"},{"card":14,"gate":"pairs"}]},{"week":[]},{"week":[]},{"week":[]},{"week":[]},{"winter":{"dam":0,"alderford_levee":0,"saltmouth_levee":0,"has_marsh_mill":false}},{"week":[]},{"week":[{"card":13,"gate":"pairs"},{"card":14,"gate":"pairs"}]},{"week":[{"card":21,"gate":"pairs"},{"card":23,"gate":"pairs"}]},{"week":[{"card":32,"gate":"pairs"},{"card":33,"gate":"pairs"},{"card":34,"gate":"pairs"},{"card":35,"gate":"pairs"},{"card":40,"gate":"runs"},{"card":44,"gate":"runs"},{"card":50,"gate":"runs"}]},{"week":[{"card":46,"gate":"pairs"},{"card":47,"gate":"pairs"},{"card":1,"gate":"runs"},{"card":6,"gate":"runs"},{"card":9,"gate":"runs"}]},{"week":[{"card":22,"gate":"runs"},{"card":25,"gate":"runs"},{"card":28,"gate":"runs"}]},{"week":[{"card":10,"gate":"suit"},{"card":38,"gate":"suit"}]},{"week":[{"card":0,"gate":"pairs"},{"card":2,"gate":"pairs"},{"card":37,"gate":"runs"},{"card":41,"gate":"runs"},{"card":45,"gate":"runs"},{"card":8,"gate":"suit"},{"card":20,"gate":"suit"}]},{"week":[{"card":3,"gate":"suit"},{"card":31,"gate":"suit"}]},{"week":[{"card":48,"gate":"pairs"},{"card":49,"gate":"pairs"}]},{"week":[{"card":42,"gate":"pairs"},{"card":43,"gate":"pairs"}]},{"week":[{"card":29,"gate":"pairs"},{"card":30,"gate":"pairs"},{"card":36,"gate":"pairs"},{"card":39,"gate":"pairs"}]},{"week":[{"card":4,"gate":"pairs"},{"card":7,"gate":"pairs"}]},{"week":[]},{"week":[]},{"week":[]},{"week":[]}]}}
