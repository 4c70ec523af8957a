{"climate":"gentle","year":9990,"moves":[],"bests":[],"career":{"number":9990,"steps":[{"week":[{"card":20,"gate":"runs"},{"card":26,"gate":"runs"},{"card":29,"gate":"runs"}]},{"week":[{"card":0,"gate":"runs"},{"card":4,"gate":"runs"},{"card":8,"gate":"runs"}]},{"week":[]},{"week":[{"card":38,"gate":"runs"},{"card":41,"gate":"runs"},{"card":45,"gate":"runs"}]},{"week":[{"card":7,"gate":"suit"},{"card":19,"gate":"suit"},{"card":35,"gate":"suit"},{"card":51,"gate":"suit"}]},{"week":[{"card":37,"gate":"runs"},{"card":42,"gate":"runs"},{"card":46,"gate":"runs"},{"card":48,"gate":"runs"}]},{"week":[]},{"week":[{"card":24,"gate":"pairs"},{"card":25,"gate":"pairs"},{"card":49,"gate":"pairs"},{"card":50,"gate":"pairs"}]},{"week":[{"card":16,"gate":"pairs"},{"card":17,"gate":"pairs"}]},{"week":[{"card":1,"gate":"pairs"},{"card":2,"gate":"pairs"}]},{"week":[]},{"week":[]},{"week":[]},{"week":[]},{"winter":{"dam":0,"alderford_levee":0,"saltmouth_levee":0,"has_marsh_mill":false}},{"week":[]},{"week":[{"card":0,"gate":"pairs"},{"card":2,"gate":"pairs"},{"card":17,"gate":"pairs"},{"card":19,"gate":"pairs"}]},{"week":[{"card":12,"gate":"pairs"},{"card":13,"gate":"pairs"},{"card":46,"gate":"pairs"},{"card":47,"gate":"pairs"},{"card":29,"gate":"runs"},{"card":33,"gate":"runs"},{"card":36,"gate":"runs"}]},{"week":[{"card":7,"gate":"suit"},{"card":11,"gate":"suit"},{"card":43,"gate":"suit"}]},{"week":[{"card":32,"gate":"pairs"},{"card":35,"gate":"pairs"},{"card":48,"gate":"pairs"},{"card":49,"gate":"pairs"}]},{"week":[{"card":5,"gate":"pairs"},{"card":6,"gate":"pairs"}]},{"week":[{"card":8,"gate":"runs"},{"card":15,"gate":"runs"},{"card":18,"gate":"runs"},{"card":20,"gate":"runs"}]},{"week":[{"card":16,"gate":"runs"},{"card":21,"gate":"runs"},{"card":26,"gate":"runs"},{"card":31,"gate":"runs"}]},{"week":[]},{"week":[{"card":44,"gate":"pairs"},{"card":45,"gate":"pairs"}]},{"week":[{"card":41,"gate":"pairs"},{"card":42,"gate":"pairs"}]},{"week":[{"card":9,"gate":"pairs"},{"card":10,"gate":"pairs"},{"card":38,"gate":"pairs"},{"card":39,"gate":"pairs"},{"card":23,"gate":"runs"},{"card":25,"gate":"runs"},{"card":28,"gate":"runs"}]},{"week":[]},{"week":[]},{"week":[]},{"week":[]},{"week":[]},{"winter":{"dam":0,"alderford_levee":0,"saltmouth_levee":0,"has_marsh_mill":false}},{"week":[{"card":29,"gate":"runs"},{"card":35,"gate":"runs"},{"card":36,"gate":"runs"}]},{"week":[{"card":15,"gate":"runs"},{"card":16,"gate":"runs"},{"card":20,"gate":"runs"}]},{"week":[]},{"week":[{"card":11,"gate":"runs"},{"card":12,"gate":"runs"},{"card":17,"gate":"runs"},{"card":22,"gate":"runs"}]},{"week":[{"card":32,"gate":"runs"},{"card":37,"gate":"runs"},{"card":41,"gate":"runs"},{"card":1,"gate":"suit"},{"card":33,"gate":"suit"},{"card":49,"gate":"suit"}]},{"week":[{"card":48,"gate":"pairs"},{"card":50,"gate":"pairs"},{"card":38,"gate":"runs"},{"card":43,"gate":"runs"},{"card":44,"gate":"runs"}]},{"week":[{"card":18,"gate":"runs"},{"card":23,"gate":"runs"},{"card":25,"gate":"runs"},{"card":31,"gate":"runs"}]},{"week":[{"card":39,"gate":"runs"},{"card":42,"gate":"runs"},{"card":46,"gate":"runs"},{"card":0,"gate":"suit"},{"card":4,"gate":"suit"}]},{"week":[{"card":9,"gate":"runs"},{"card":13,"gate":"runs"},{"card":19,"gate":"runs"}]},{"week":[]},{"week":[{"card":45,"gate":"pairs"},{"card":47,"gate":"pairs"}]},{"week":[{"card":8,"gate":"pairs"},{"card":10,"gate":"pairs"}]},{"week":[{"card":5,"gate":"pairs"},{"card":6,"gate":"pairs"}]},{"week":[]},{"week":[]},{"week":[]},{"week":[]}]}}
