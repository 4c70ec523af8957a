{"climate":"monsoon","year":12,"moves":[[{"card":35,"gate":"runs"},{"card":36,"gate":"runs"},{"card":40,"gate":"runs"},{"card":45,"gate":"runs"}],[{"card":1,"gate":"suit"},{"card":5,"gate":"suit"}],[{"card":21,"gate":"pairs"},{"card":22,"gate":"pairs"},{"card":41,"gate":"runs"},{"card":44,"gate":"runs"},{"card":50,"gate":"runs"}],[{"card":43,"gate":"runs"},{"card":47,"gate":"runs"},{"card":49,"gate":"runs"}],[{"card":6,"gate":"runs"},{"card":8,"gate":"runs"},{"card":14,"gate":"runs"},{"card":18,"gate":"runs"}],[{"card":33,"gate":"runs"},{"card":37,"gate":"runs"},{"card":42,"gate":"runs"},{"card":3,"gate":"suit"},{"card":11,"gate":"suit"}],[{"card":10,"gate":"runs"},{"card":15,"gate":"runs"},{"card":16,"gate":"runs"},{"card":12,"gate":"suit"},{"card":24,"gate":"suit"}],[{"card":30,"gate":"runs"},{"card":32,"gate":"runs"},{"card":38,"gate":"runs"},{"card":2,"gate":"suit"},{"card":26,"gate":"suit"}],[{"card":20,"gate":"runs"},{"card":25,"gate":"runs"},{"card":28,"gate":"runs"}],[{"card":29,"gate":"runs"},{"card":34,"gate":"runs"},{"card":39,"gate":"runs"}],[{"card":23,"gate":"runs"},{"card":27,"gate":"runs"},{"card":31,"gate":"runs"}],[],[{"card":17,"gate":"pairs"},{"card":19,"gate":"pairs"},{"card":7,"gate":"runs"},{"card":9,"gate":"runs"},{"card":13,"gate":"runs"}],[]],"bests":[]}
