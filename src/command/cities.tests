// Scenarios that several tests share. A test can add lines of its own to the end of each.

// From the market, it's a minute over the bridge or six by the mill.
pub const mill_town = """
  road Home Market 2m
  bridge Lock Market Quay 40s 20s
  road Market Mill 3m
  road Mill Quay 3m
  destination Quay
  sign Market

  """

pub const barge = mill_town + "07:30 announce Lock barge 08:00 08:20\n"

// The tug is announced at short notice, and from the market the only way around is back by Home.
pub const sudden_tug = """
  road Home Market 1m
  bridge Lock Market Quay 40s 20s
  road Home Quay 5m
  destination Quay
  08:00:30 announce Lock tug 08:01 08:21

  """

pub const side_street = """
  bridge Lock Near Quay 10s 10s
  road Near Side 30s
  road Side Quay 2m
  destination Quay
  sign Near

  """

// A minute over the bridge, or three around it.
pub const one_bridge = """
  bridge Lock Market Quay 40s 20s
  road Market Quay 3m
  destination Quay

  """
