{"setup":{"span":"narrows","number":158,"skill":"gentle"},"steps":[
  {"walker":"west_hauler","to":3},{"walker":"east_hauler","to":13},
  {"walker":"west_hauler","to":6},{"walker":"east_hauler","to":10},
  {"walker":"west_hauler","to":9},{"walker":"east_hauler","to":7},
  {"walker":"west_hauler","to":11},{"walker":"east_hauler","to":5},
  {"walker":"west_hauler","to":14},{"walker":"east_hauler","to":2},
  {"walker":"west_hauler","to":1},{"walker":"east_hauler","to":0},
  {"walker":"west_porter","to":2},{"walker":"east_porter","to":14},
  {"walker":"west_porter","to":5},{"walker":"east_porter","to":11},
  {"walker":"west_porter","to":7},{"walker":"east_porter","to":9},
  {"walker":"west_porter","to":10},{"walker":"east_porter","to":6},
  {"walker":"west_porter","to":12},{"walker":"east_porter","to":4},
  {"walker":"west_porter","to":1},{"walker":"east_porter","to":0},
  {"walker":"west_scout","to":2},{"walker":"east_scout","to":14},
  {"walker":"west_scout","to":5},{"walker":"east_scout","to":11},
  {"walker":"west_scout","to":8},{"walker":"west_scout","to":10},
  {"walker":"west_scout","to":13},{"walker":"west_scout","to":1}
]}
