section { padding: 1rem 1.4rem }
h2 { margin: 0; font-size: 1rem; font-weight: 400; letter-spacing: 0; color: #6b5233 }
p { margin: 0.3rem 0 0.75rem; font-size: 1.3rem; font-style: italic; line-height: 1.3 }

dl {
  display: flex;
  flex-wrap: wrap;
  gap: 0.5rem 1rem;
  justify-content: space-around;
  margin: 0;
  padding-top: 0.6rem;
  border-top: 1px solid #8a775566;
}

dl div { display: flex; flex-direction: column-reverse; align-items: center }
dt { font-size: 0.9rem; color: #6b5233 }
dd { margin: 0; font-size: 1.5rem; line-height: 1.1 }
