Branch 1 (assay result = passes): can be staffed
  For example:
    weigh            Ana
    verify weighing  Elif
    compress         Ana
    assay            Dev
    close record     Ana
    release          Chloe
  Absences that would stop work:
    Without Dev, nobody is qualified for "assay".
  Early signatures that would leave a batch stuck:
    If Ben signs "compress", nobody is left for "close record".
  Combinations that would leave a batch stuck, for example:
    If Elif signs "verify weighing" and Chloe signs "compress", nobody is left for "release".

Branch 2 (assay result = fails): IMPOSSIBLE
  No assignment can satisfy:
    line 5: step assay: analyst (qualified: Dev)
    line 10: step investigate: investigator (qualified: Dev)
    line 12: different assay: investigate, retest

Summary: 1 of 2 branches can be staffed, 1 impossible
  Indispensable:
    Dev  on 1 branch
  Risky signers, on at least one branch:
    compress  Ben
  Risky combinations of signatures on 1 branch.
This roster can't staff the procedure.
