Next: step verify weighing
  Ana: risky (1 of 2 branches can be finished)
  Chloe: stuck
If assay result = fails, nobody is left for "investigate".
The batch is risky.
