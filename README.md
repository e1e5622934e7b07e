# trialorders
Builds trial sequences for a brain study that balance what follows what. SPEC.md describes it.
