{"climate":"gentle","year":7,"moves":[],"bests":[],"career":{"number":7,"steps":[{"week":[{"card":24,"gate":"runs"},{"card":29,"gate":"runs"},{"card":35,"gate":"runs"}]},{"week":[{"card":5,"gate":"runs"},{"card":10,"gate":"runs"},{"card":13,"gate":"runs"},{"card":16,"gate":"runs"}]},{"week":[]},{"week":[{"card":32,"gate":"runs"},{"card":37,"gate":"runs"},{"card":41,"gate":"runs"}]},{"week":[{"card":7,"gate":"suit"},{"card":27,"gate":"suit"}]},{"week":[{"card":1,"gate":"suit"},{"card":45,"gate":"suit"}]},{"week":[{"card":4,"gate":"pairs"},{"card":6,"gate":"pairs"},{"card":38,"gate":"runs"},{"card":43,"gate":"runs"},{"card":47,"gate":"runs"},{"card":48,"gate":"runs"}]},{"week":[]},{"week":[{"card":20,"gate":"pairs"},{"card":23,"gate":"pairs"},{"card":50,"gate":"pairs"},{"card":51,"gate":"pairs"}]},{"week":[{"card":9,"gate":"pairs"},{"card":11,"gate":"pairs"},{"card":12,"gate":"pairs"},{"card":14,"gate":"pairs"}]},{"week":[]},{"week":[]},{"week":[]},{"week":[]}]}}
