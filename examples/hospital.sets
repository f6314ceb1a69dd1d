set lab-blood All blood tests except bedside ones
  include descendants BLOOD
  exclude set bedside

set bedside Tests done at the bedside
  include descendants BEDSIDE

set urine Urine tests
  include descendants URINE
