{"setup":{"span":"narrows","number":45,"skill":"wily"},"opener":"east","steps":[{"walker":"east_hauler","to":14},{"walker":"west_hauler","to":2},{"walker":"east_porter","to":13},{"walker":"west_porter","to":3},{"walker":"east_porter","to":10},{"walker":"west_porter","to":6},{"walker":"east_porter","to":8},{"walker":"east_porter","to":6},{"walker":"east_porter","to":3},{"walker":"east_porter","to":0}],"two_legs":{"return_steps":[{"walker":"west_hauler","to":2},{"walker":"east_hauler","to":14}],"is_practice":true}}