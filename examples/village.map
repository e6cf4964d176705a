salt 100                                  # kg for each km of lane
road High Yard Mill 1000 1 wide one-way   # 1,000 metres, priority 1
road Elm Mill Yard 400 2
depot Yard
truck Ada 600                             # kg of salt when full
truck Bo 600
