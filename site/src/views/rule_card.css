section { outline: none; scroll-margin-top: 8rem }
header { display: flex; flex-wrap: wrap; align-items: start; justify-content: space-between; gap: 0.5rem }
.paper .decision { font-size: 1.4rem }
.returning { display: grid; padding: 0.35rem 0.75rem; border: 1px dashed var(--masking); border-radius: 10px }

@media (min-width: 901px) and (max-height: 900px) {
  section.paper { gap: 0.4rem; padding-block: 0.7rem }
  .returning { padding-block: 0.15rem }
}
